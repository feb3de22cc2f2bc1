.weekdays { display: flex; justify-content: space-between }
.weekdays label { display: flex; flex: 1; flex-direction: column-reverse; align-items: center; gap: 0.25rem }
