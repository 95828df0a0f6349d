// The page gets a frame only when a test gives it one, so he dances the same way on every run.
{
  let waiting = [];
  let now = 0;
  window.requestAnimationFrame = callback => waiting.push(callback);

  const pause = () => new Promise(resolve => setTimeout(resolve));

  window.untilDrawn = async () => {
    while (!document.querySelector("#stage") || waiting.length === 0) await pause();
    await giveFrame(0);
  };

  window.untilShown = async selector => {
    while (!document.querySelector(selector)) await pause();
    return document.querySelector(selector).textContent;
  };

  window.giveFrame = async milliseconds => {
    now += milliseconds;
    for (const callback of waiting.splice(0)) callback(now);
    await pause();
  };

  window.flipSwitch = name =>
    [...document.querySelectorAll("label")].find(label => label.textContent === name).click();
}
