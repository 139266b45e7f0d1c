# Campaign Audience Board
A TCP server that shows email marketers, live, how their edits take recipients from one another's campaigns under a shared weekly limit on messages.
