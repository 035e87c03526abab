# Winter Grafting Wood Exchange

An HTTP service that shares out fruit tree cuttings from sealed wish lists, making sure that each
new variety will have a pollinator where it's going.
