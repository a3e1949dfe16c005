.coach { margin: 0; font: 1.1rem/1.3 var(--font-heading); text-align: center; text-wrap: balance }
