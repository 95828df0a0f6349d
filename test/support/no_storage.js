// A browser that allows the page no database.
indexedDB.open = () => {
  throw new DOMException("The operation is insecure.", "SecurityError");
};
