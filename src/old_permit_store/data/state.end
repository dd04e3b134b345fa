
1861886997 20599 35 2 5211
