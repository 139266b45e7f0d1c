
2030307644 6747 8 2 2651
