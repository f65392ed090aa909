.undo {
  display: flex;
  align-items: center;
  justify-content: space-between;
  gap: 0.8rem;
  padding: 0.25rem 0.25rem 0.25rem 0.9rem;
  background: #fffaf0;
  border-left: 3px solid var(--oxblood);
  box-shadow: 0 1px 3px #0002;
}

button { color: var(--ink); background: #e9ddc0; }
button:hover { background: #dccda8; }
