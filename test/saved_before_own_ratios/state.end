
2885313451 3400 15 2 2370
