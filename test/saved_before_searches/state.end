
676435137 3084 15 2 2128
