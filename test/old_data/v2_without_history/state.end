
852469466 13900 17 2 4669
