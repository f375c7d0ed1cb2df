
560918635 6529 10 2 4323
