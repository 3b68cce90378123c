
2717178809 20699 26 2 4603
