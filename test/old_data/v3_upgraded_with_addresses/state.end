
1536957356 36577 41 2 4603
