
138834613 1723 6 2 1519
