
4075568209 10002 8 2 2908
