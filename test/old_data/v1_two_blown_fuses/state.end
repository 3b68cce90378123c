
418225976 27525 34 2 4603
