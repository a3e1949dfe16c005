.days {
  display: grid;
  grid-template-columns: repeat(auto-fill, minmax(130px, 1fr));
  gap: 10px;
  margin: 16px 0;
}

.day {
  display: grid;
  grid-template-columns: 100%;
  align-content: start;
  justify-items: center;
  gap: 0;
  padding: 4px 4px 12px;
  border: 2px solid transparent;
  border-radius: var(--radius);
  background: var(--tile);
  text-align: center;
}

.day:hover { background: var(--tile-raised) }
.day[aria-current="true"] { border-color: var(--lamplight) }
small { color: var(--haze) }

.map { width: 100%; height: 72px; margin-bottom: 6px; stroke: #7377ab; stroke-width: 46; stroke-linecap: round }
.perfect .map { stroke: var(--lamplight) }
.dice { display: grid; place-items: center; height: 78px; color: var(--lamplight); font-size: 40px }
