.lines { --words-size: 1.05rem }
.provisional { display: flex; flex-wrap: wrap; justify-content: space-between; gap: 0.25rem 1rem }
header h2 { flex: 1 1 18rem }
