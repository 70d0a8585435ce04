.days { display: grid; gap: 0.35rem; justify-items: end; }
.story { margin: 0; font-size: 0.875rem; }

@media (max-width: 1100px) {
  .days { justify-items: start; }
}
