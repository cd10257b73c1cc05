
3943349802 11698 22 2 4929
