.cut { width: 38rem }
