<style>
del.left-out { font-family: system-ui, sans-serif; font-style: italic; color: #566070;
  user-select: none; }
del.left-out::after { font: bold 0.9rem/1.5 ui-monospace, Consolas, monospace; }
</style>
