.stations { display: flex; flex-wrap: wrap; gap: .75rem 2.5rem; padding: 0; list-style: none }
.stations li { display: flex; align-items: center; gap: .6rem; margin: 0 }
.stations div { display: grid }

.finish { height: 2.5rem; color: #14213a; background: white; font-weight: 600 }
