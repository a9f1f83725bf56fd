
3378483431 7501 6 3 6833

