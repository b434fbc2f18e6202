.sharing {
  display: flex;
  flex-wrap: wrap;
  align-items: center;
  gap: 0.25rem 0.5rem;
  margin-top: 0.6rem;
}

button { color: var(--muted-foreground) }
p { margin: 0; color: var(--right); font-size: 0.93em }

label { width: 100%; max-width: none }
textarea { min-height: 0; resize: none; word-break: break-all }
