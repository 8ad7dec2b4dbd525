
3753919023 28852 51 2 4846
