
2311988669 16565 14 3 8630
