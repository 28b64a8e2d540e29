.alert { display: flex; align-items: center; justify-content: space-between; gap: 1rem; margin: 0 0 0.75rem; font-weight: 600 }
button { flex: none }
