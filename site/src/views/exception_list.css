ul { display: grid; gap: 0.3rem; margin: 0; padding: 0; outline: none }

li {
  display: flex;
  align-items: center;
  justify-content: space-between;
  margin: 0;
  padding: 0.1rem 0.1rem 0.1rem 0.7rem;
  border-radius: 0.5rem;
  background: var(--wash);
  font-size: 0.9rem;
}
