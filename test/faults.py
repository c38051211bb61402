"""Ways for the browser's storage to be out of order as the page opens, until it's mended."""
import time

NOTICE = "Your stored runs can't be read yet."

# It begins out of order. Each toast is listed in `notices` as it appears.
WATCH = """
    window.isDown = true;
    window.notices = [];
    const seen = new WeakSet();
    new MutationObserver(() => document.querySelectorAll("[data-kind]").forEach(toast => {
        if (!seen.has(toast)) notices.push(toast.textContent.replace("×", ""));
        seen.add(toast);
    })).observe(document, { childList: true, subtree: true });

    function breakWhileDown(owner, name, instead) {
        const real = owner[name];
        owner[name] = function (...given) {
            return (isDown && instead.apply(this, given)) || real.apply(this, given);
        };
    }
    function refuse() { throw new DOMException("", "UnknownError") }
"""

WORKING = WATCH

# Every call waits its turn behind a write that goes on and on.
BUSY = WATCH + """
    indexedDB.open("stet-files/").onsuccess = ({ target: { result: database } }) => {
        const names = [...database.objectStoreNames];
        const store = database.transaction(names, "readwrite").objectStore(names[0]);
        (function stall() { if (isDown) store.count().onsuccess = stall })();
    };
"""

REFUSED = WATCH + "breakWhileDown(IDBFactory.prototype, 'open', refuse);"

# Here the files can't be listed, though writing still works.
UNLISTED = WATCH + """
    breakWhileDown(IDBDatabase.prototype, "transaction", (_, mode) => mode != "readwrite" && refuse());
"""


def unreadable(changed_before="Infinity"):
    """Here they're listed, but can't be read. A file's name is when it was changed, in ms."""
    return WATCH + f"""
        breakWhileDown(Blob.prototype, "arrayBuffer", function () {{
            return this.name < {changed_before} && Promise.reject(new DOMException("", "NotReadableError"));
        }});
    """


def mend(game):
    """Lets the storage work again, and gives the page the two seconds that it's allowed."""
    game.evaluate("isDown = false")
    time.sleep(2)
    game.pass_frames(1)


def notices(game):
    return game.evaluate("notices")
