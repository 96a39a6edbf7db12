.count { display: inline-block; margin-right: 1rem }
