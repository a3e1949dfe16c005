header { z-index: 1; display: flex; align-items: center; gap: 6px 16px; padding: 12px 20px }

h1 {
  margin: 0;
  font: italic 600 1.75rem/1.2 var(--font-heading);
  text-shadow: 0 1px 10px #1d1b4b;
  white-space: nowrap;
}

button { height: 40px; border: 0; border-radius: 20px; background: #171733c4; color: var(--cream) }
button:hover:enabled { background: #2f2f62 }

.score {
  display: flex;
  align-items: center;
  gap: 8px;
  height: 40px;
  margin: 0;
  padding: 0 16px;
  border-radius: 20px;
  background: #171733c4;
  color: var(--lamplight);
  font-weight: 600;
  white-space: nowrap;
}

.tools { display: flex; gap: 6px; margin-left: auto }
.tools button { width: 40px; padding: 0 }
