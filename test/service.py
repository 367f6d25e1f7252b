"""What the scripts share: copies of the built server, and calls to them and to their database."""
import collections, contextlib, json, os, shutil, subprocess, time, urllib.error, urllib.request

OFFICE = "the token for these scripts"
DATABASE = os.environ["DATABASE_URL"]
BANANAS, LIMES, MANGO = 4011, 4048, 4051

Reply = collections.namedtuple("Reply", "status body headers")


def needs(*programs):
    for program in programs:
        if not shutil.which(program):
            with open(os.environ["SKIP_FILE"], "w") as reason:
                reason.write(f"{program} isn't installed")
            raise SystemExit(0)


def psql(statement):
    command = ["psql", "-XAtq", "-d", DATABASE, "-c", statement]
    return subprocess.run(command, check=True, stdout=subprocess.PIPE, text=True).stdout


class Server:
    def __init__(self, port, timeout):
        self.url, self.timeout = f"http://127.0.0.1:{port}", timeout

    def call(self, method, path, body=None, token=OFFICE, headers={}):
        data = body if body is None or isinstance(body, bytes) else json.dumps(body).encode()
        sent = {"authorization": f"Bearer {token}", "content-type": "application/json", **headers}
        try:
            reply = urllib.request.urlopen(urllib.request.Request(self.url + path, data, sent, method=method), timeout=self.timeout)
        except urllib.error.HTTPError as refusal:
            reply = refusal
        with reply:
            return Reply(reply.status, json.loads(reply.read() or "null"), reply.headers)

    def must(self, *args, **options):
        reply = self.call(*args, **options)
        assert reply.status < 300, (args[:2], reply.status, reply.body)
        return reply.body

    def add_stores(self, *ids, plu_list=(BANANAS, LIMES, MANGO)):
        self.must("POST", "/items", {"items": [{"plu": plu, "name": f"Item {plu}"} for plu in plu_list]})
        self.must("PUT", "/menus/standard", {"name": "Produce", "tiles_per_page": 2, "tiles": []})
        for id in ids:
            self.must("PUT", f"/stores/{id}", {"name": id, "menu": "standard"})

    def add_manager(self, store, name):
        return self.must("POST", f"/stores/{store}/managers", {"name": name})["token"]


@contextlib.contextmanager
def serving(copy=0, timeout=120):
    """Runs a copy of the server. Each has a port of its own, and all have the same database.
    A call to it fails after `timeout` seconds."""
    port = int(os.environ["PORT"]) + copy
    process = subprocess.Popen([os.environ["PROGRAM"]], env={**os.environ, "ADMIN_TOKEN": OFFICE, "PORT": str(port)})
    try:
        server = Server(port, timeout)
        for _ in range(600):
            with contextlib.suppress(OSError):
                urllib.request.urlopen(server.url + "/healthz", timeout=5).close()
                break
            time.sleep(0.1)
        else:
            raise SystemExit("the server didn't start")
        yield server
    finally:
        process.terminate()
        process.wait()
