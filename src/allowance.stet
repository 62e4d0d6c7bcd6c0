// How much one farmer may send in a day.
