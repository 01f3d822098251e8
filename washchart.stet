// Runs statecharts for washer firmware that's written in C.
