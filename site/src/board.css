.finish { height: 2.5rem; color: #14213a; background: white; font-weight: 600 }
