<style>
h2.part { margin: 3rem 0 0.5rem; border-bottom: 2px solid #d4356b; font-size: 1.5rem;
  break-after: avoid; }
p.see { padding: 0.6rem 0.9rem; background: #e8f1ff; border-radius: 6px; }
</style>
