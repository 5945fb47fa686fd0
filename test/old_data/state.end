
1494286843 16260 28 2 4968
