
1892601975 7972 17 2 3935
