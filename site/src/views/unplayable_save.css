.unplayable { max-width: 40rem; margin: 12vh auto; padding: 1rem; }
.unplayable .row { flex-wrap: wrap; }
