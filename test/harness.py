"""What the scripts share: starting the built server, calling it, and filling its library and lists."""
import http.client, json, os, subprocess, time

ADMIN_TOKEN = "the admin's token for this script"
MAX_KEYS, MAX_LIBRARY_BYTES, MAX_SPECIES, MAX_BODY = 10_000, 32_000_000, 50_000, 2_000_000
MAX_OTHER_NAMES = 50_000


def encode(value):
    return json.dumps(value, separators=(",", ":"), ensure_ascii=False)


def call(method, path, body=None, expect=200):
    connection = http.client.HTTPConnection("127.0.0.1", int(os.environ["PORT"]), timeout=60)
    headers = {"Authorization": f"Bearer {ADMIN_TOKEN}", "Content-Type": "application/json"}
    began = time.monotonic()
    connection.request(method, path, body and encode(body).encode(), headers)
    reply = connection.getresponse()
    data = reply.read()
    connection.close()
    print(f"{time.monotonic() - began:5.2f} s  {method} {path[:80]}: {reply.status}, {len(data)} bytes")
    assert reply.status == expect, data[:300]
    return json.loads(data or "null")


def add_reserve(reserve):
    call("PUT", f"/reserves/{reserve}", {"name": reserve.title(), "rangers": []}, 201)


def change(reserve, field, items):
    """Sends the items in as few requests as the limit on a body allows."""
    step = (MAX_BODY - 100) // (len(encode(items[0]).encode()) + 1)
    for first in range(0, len(items), step):
        call("PATCH", f"/reserves/{reserve}/species", {field: items[first : first + step]})


def psql(statement, rows=""):
    command = ["psql", "-q", "-v", "ON_ERROR_STOP=1", os.environ["DATABASE_URL"], "-c", statement]
    subprocess.run(command, input=rows, text=True, check=True)


def load(keys):
    """Replaces the library. Adding thousands of keys a request at a time would be slow."""
    rows = []
    for key, questions in keys.items():
        links = {a["to"]["key"] for q in questions for a in q["answers"] if "key" in a["to"]}
        rows.append(f"{key}\t{key}\tadmin\t{encode(questions)}\t{{{','.join(links)}}}\n")
    psql("delete from original_key")
    psql("copy original_key (id, title, specialist, questions, links) from stdin", "".join(rows))
    psql("analyze original_key")


def question(number, *places):
    return {"number": number, "answers": [{"text": f"{i}", "to": to} for i, to in enumerate(places)]}


def wait_for(server):
    for _ in range(600):
        assert server.poll() is None, "the server stopped"
        try:
            return http.client.HTTPConnection("127.0.0.1", int(os.environ["PORT"])).connect()
        except ConnectionRefusedError:
            time.sleep(0.1)
    raise TimeoutError("the server didn't start")


def run(*cases):
    server = subprocess.Popen([os.environ["PROGRAM"]], env={**os.environ, "ADMIN_TOKEN": ADMIN_TOKEN})
    try:
        wait_for(server)
        for case in cases:
            print(case.__name__)
            case()
    finally:
        server.terminate()
        server.wait()
