.mend-bar { display: flex; align-items: center; gap: 0.6rem }
.mend-bar button { flex: none }
.mend-bar .primary { flex: 1 }
p { font-size: 0.85rem }
