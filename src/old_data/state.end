
3029708221 9567 21 2 4805
