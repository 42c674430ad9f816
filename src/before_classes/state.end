
2802958295 30844 52 2 5077
