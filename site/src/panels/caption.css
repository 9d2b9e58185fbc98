.hint {
  position: absolute;
  top: 0.3rem;
  right: 0;
  display: grid;
  justify-items: end;
  margin: 0;
  font-size: 0.85rem;
  pointer-events: none;
}

.ending {
  position: absolute;
  top: 50%;
  left: 50%;
  padding: 1.25rem 2rem;
  box-shadow: 0 1rem 3rem black;
  text-align: center;
  translate: -50% -50%;
}
.ending h2 { color: var(--safety-yellow); font-size: 1.5rem }
.ending p { margin: 0.5rem 0 }

@media (width < 60rem) {
  .hint, .ending { position: static; justify-items: start; translate: none }
}
