ol { display: grid; gap: 0.3rem; padding: 0; list-style: none }
li { margin: 0 }
li p { margin: 0 0 0 1.75rem }

/* These match the numbers on the floor. */
li::before {
  display: inline-block;
  width: 1.25rem;
  margin-right: 0.5rem;
  border-radius: 50%;
  background: var(--safety-yellow);
  color: black;
  font-weight: 700;
  line-height: 1.25rem;
  text-align: center;
  content: counter(list-item);
}
