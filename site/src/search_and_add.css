.search-and-add { display: grid; grid-template-columns: minmax(0, 1fr) auto; gap: .5rem; align-items: start }
