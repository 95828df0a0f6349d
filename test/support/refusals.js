// A browser that refuses the page its database, for as long as sessionStorage.refusal says how.
{
  const open = IDBFactory.prototype.open;
  IDBFactory.prototype.open = function (...details) {
    if (sessionStorage.refusal === "open throws") throw new DOMException("No.", "SecurityError");
    return open.apply(this, details);
  };
}
