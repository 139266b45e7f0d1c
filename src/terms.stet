// What all of a week's campaigns share.
import ./customers { ListSize }

pub data Terms { customers: ListSize = 100_000 }
