.steppers { display: grid; grid-template-columns: repeat(auto-fill, minmax(6rem, 1fr)); gap: .5rem }

.stepper {
  display: grid;
  grid-template-columns: auto minmax(0, 1fr) auto;
  align-content: start;
  padding: .5rem .25rem .25rem;
  border: 1px solid var(--border);
  border-radius: var(--radius);
  text-align: center;
}

.stepper.chosen { border-color: var(--primary); background: color-mix(in oklab, var(--primary) 9%, var(--card)) }
.stepper strong { grid-column: 1 / -1; overflow-wrap: anywhere }
.stepper input { width: 100%; padding-inline: 0; border-color: transparent; background: none; box-shadow: none; font-size: 1.1rem; text-align: center }
.stepper :global(.field-error) { order: 1; grid-column: 1 / -1 }
