
1127395607 19843 32 2 4968
