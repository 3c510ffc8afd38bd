# Serves pages.json on this machine as both servers, for as long as the given command runs.
import http.server
import json
import os
import pathlib
import subprocess
import sys
import threading

pages = json.loads(pathlib.Path(__file__).with_name("pages.json").read_text())


class Handler(http.server.BaseHTTPRequestHandler):
    def do_GET(self):
        body = json.dumps(pages.get(self.path, {})).encode()
        self.send_response(200 if self.path in pages else 404)
        self.send_header("Content-Length", str(len(body)))
        self.end_headers()
        self.wfile.write(body)

    def log_message(self, *_):
        pass


server = http.server.ThreadingHTTPServer(("127.0.0.1", 0), Handler)
threading.Thread(target=server.serve_forever, daemon=True).start()
url = f"http://127.0.0.1:{server.server_port}"
sys.exit(subprocess.call(sys.argv[1:], env={**os.environ, "CHARTS_URL": url, "DATA_URL": url}))
