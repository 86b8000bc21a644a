.places { display: grid; grid-template-columns: 1fr 1fr; gap: .5rem; padding: 0; border: 0 }
legend { margin-block-end: .4rem; padding: 0; font-weight: inherit; font-size: inherit }

.places label {
  display: flex;
  gap: .35rem;
  align-items: center;
  padding: .7rem .55rem;
  border: 1px solid var(--input);
  border-radius: var(--radius);
  cursor: pointer;
}

.places label:has(:checked) { border-color: var(--foreground); background: var(--place) }
