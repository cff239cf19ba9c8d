"""What the scripts share: starting the built server, and calling it."""
import contextlib
import http.client
import json
import os
import subprocess
import time

ADMIN_TOKEN = "the-admin-token-for-scripts"
PORT = int(os.environ["PORT"])


class Client:
    def __init__(self, token, port=PORT):
        self.token, self.port = token, port

    def send(self, method, path, body=None):
        """Returns the reply's status and its JSON."""
        headers = {"authorization": f"Bearer {self.token}", "content-type": "application/json"}
        with contextlib.closing(http.client.HTTPConnection("127.0.0.1", self.port, timeout=180)) as link:
            link.request(method, path, None if body is None else json.dumps(body), headers)
            reply = link.getresponse()
            content = reply.read()
        return reply.status, json.loads(content) if content.startswith(b"{") else None

    def call(self, method, path, body=None):
        status, reply = self.send(method, path, body)
        assert 200 <= status < 300, (method, path, status, reply)
        return reply


admin = Client(ADMIN_TOKEN)


def add_cook(name, port=PORT):
    return Client(admin.call("POST", "/accounts", {"name": name, "role": "cook"})["token"], port)


def text_of(recipe):
    """A recipe's lines, in order and with their credits, wherever they come from."""
    lines = [recipe["title"], *recipe["ingredients"], *recipe["steps"]]
    return [{name: value for name, value in line.items() if name != "source"} for line in lines]


def timed(what, client, method, path, body=None):
    start = time.monotonic()
    reply = client.call(method, path, body)
    print(f"{what}: {time.monotonic() - start:.2f} s", flush=True)
    return reply


def run_sql(statement):
    """Returns the rows as text."""
    options = ["--quiet", "--tuples-only", "--no-align"]
    return subprocess.check_output(["psql", *options, os.environ["DATABASE_URL"], "--command", statement], text=True)


def rows_read():
    """How many Postgres has read so far. A connection reports that as it ends, so stop the server first."""
    while int(run_sql("""
            select count(*) from pg_stat_activity
            where datname = current_database() and backend_type = 'client backend'""")) > 1:
        time.sleep(0.1)
    return int(run_sql("""
        select (select coalesce(sum(seq_tup_read), 0) from pg_stat_user_tables)
          + (select coalesce(sum(idx_tup_read), 0) from pg_stat_user_indexes)"""))


def repeat_version(version_id, count):
    """Gives this many new cooks a version with the same rows, which is quicker than by requests."""
    run_sql(f"""
        with cook as (
          insert into account (name, name_key, role)
          select 'cook ' || n, 'cook ' || n, 'cook' from generate_series(1, {count}) n returning id),
        version as (
          insert into recipe (cook_id, is_version, original_id)
          select cook.id, true, original_id from cook, recipe where recipe.id = {version_id} returning id)
        insert into line
        select version.id, part, name, state, text, amount, place, credit_id, omitted_name, is_placed, awaited_name
        from version, line where recipe_id = {version_id}""")


@contextlib.contextmanager
def server(port=PORT):
    settings = dict(os.environ, PORT=str(port), ADMIN_TOKEN=ADMIN_TOKEN)
    log_name = f"server-{port}.log"
    with open(log_name, "w") as log:
        process = subprocess.Popen([os.environ["PROGRAM"]], env=settings, stdout=log, stderr=log)
    try:
        deadline = time.monotonic() + 60
        while not is_ready(port):
            assert process.poll() is None and time.monotonic() < deadline, "it didn't start"
            time.sleep(0.1)
        yield process
    except BaseException:
        with open(log_name) as log:
            print(*[line for line in log if "audit:" not in line][-20:])
        raise
    finally:
        process.terminate()
        process.wait()


def is_ready(port):
    try:
        return Client(ADMIN_TOKEN, port).send("GET", "/healthz")[0] == 200
    except OSError:
        return False
