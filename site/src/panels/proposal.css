section { outline: none }
.verdict p { margin: 0.4rem 0 0 }
