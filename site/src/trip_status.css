/* This stands out from the warnings, and matches the crew's bar in the drawing. */
.inside { background: light-dark(#33271e, #fbe9c6); color: light-dark(#fbe9c6, #33271e) }
