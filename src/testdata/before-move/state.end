
2508144279 6671 7 2 2908
