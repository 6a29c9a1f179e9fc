.to-redo, .to-redo ul { display: grid; gap: 0.4rem }
.to-redo ul { margin: 0; padding: 0 }

.to-redo li {
  display: flex;
  gap: 0.75rem;
  align-items: center;
  justify-content: space-between;
  margin: 0;
  font-weight: 600;
  overflow-wrap: anywhere;
}

.to-redo button { flex: none }
