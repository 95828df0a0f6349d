// A browser that won't give the page its dances, for as long as sessionStorage.refusal says how.
{
  const refuse = (how, type, method, instead) => {
    const usual = type.prototype[method];
    type.prototype[method] = function (...details) {
      const call = () => usual.apply(this, details);
      return sessionStorage.refusal === how ? instead(call) : call();
    };
  };

  const deny = () => { throw new DOMException("No.", "SecurityError"); };

  refuse("open throws", IDBFactory, "open", deny);
  refuse("open fails", IDBFactory, "open", () => {
    const request = Object.assign(new EventTarget(), { error: new DOMException("No.") });
    request.addEventListener("error", event => request.onerror?.(event));
    setTimeout(() => request.dispatchEvent(new Event("error")), 50);
    return request;
  });
  refuse("reading throws", IDBDatabase, "transaction", deny);
  refuse("reading is cut off", IDBDatabase, "transaction", call => {
    const transaction = call();
    queueMicrotask(() => transaction.abort());
    return transaction;
  });

  // Every sentence that the list has shown, however briefly.
  window.everSaid = new Set();
  new MutationObserver(() => {
    for (const line of document.querySelectorAll("#dances > p")) everSaid.add(line.textContent);
  }).observe(document, { childList: true, characterData: true, subtree: true });
}
