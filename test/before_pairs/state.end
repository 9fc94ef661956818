
717399027 20029 49 2 4074
