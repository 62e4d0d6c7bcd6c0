
3533584600 13742 5 3 13330
