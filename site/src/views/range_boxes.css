.boxes { display: grid; grid-template-columns: repeat(3, minmax(0, 1fr)); gap: 10px; }
input { width: 100%; min-width: 0; }
footer { flex-wrap: wrap; }
