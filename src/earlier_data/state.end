
1428842765 11867 33 2 4692
