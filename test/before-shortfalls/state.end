
129981907 6810 16 2 4720
