select { width: 14rem }
.story { flex: 1 1 16rem; margin: 0 }
