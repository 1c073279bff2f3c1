.village-row { display: flex; flex: 1; flex-wrap: wrap; align-items: center; gap: .25rem; min-width: 0 }
.village-row > :first-child { flex: 1; min-width: 0 }
.village-name { font-weight: 600; overflow-wrap: anywhere }
