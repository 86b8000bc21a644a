.slot-summary { flex: 1 }
small { display: block; color: inherit; opacity: .8 }
